#!/usr/bin/env python3
"""Runs reference.py's checks on random designs with mirrors. Set DESIGNS to try more of them."""
from reference import check_designs

check_designs(120, has_mirrors=True)
