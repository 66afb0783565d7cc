#!/usr/bin/env python3
"""Checks random designs whose lifts are far below the last place against the reference."""
from fractions import Fraction

from support.reference import check_designs

check_designs(80, has_mirrors=True, unit=Fraction(1, 10**10))
