#!/usr/bin/env python3
"""Checks random designs with mirrors against the reference."""
from support.reference import check_designs

check_designs(120, has_mirrors=True)
