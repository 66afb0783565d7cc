#!/usr/bin/env python3
"""Runs reference.py's checks on random designs whose lifts are far below the last place."""
from fractions import Fraction

from reference import check_designs

check_designs(80, has_mirrors=True, unit=Fraction(1, 10**10))
