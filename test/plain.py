#!/usr/bin/env python3
"""Checks random designs with no mirrors against the reference."""
from support.reference import check_designs

check_designs(200, has_mirrors=False)
