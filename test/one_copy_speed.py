#!/usr/bin/env python3
"""Where nearly every pair makes a different product, the few that don't are listed in about the
time that it takes where there are plenty."""
from rice_sized import genome
from timed import products, report_within, timed

changed = genome[:90_049] + "C" + genome[90_050:]
JOB = "90000-90100 --by-product --max-product"
_, usual = timed(changed, f"{JOB} 12000")
assert products(report_within(usual, changed, f"{JOB} 9700")) == [
    "80495-90178", "80531-90170", "80433-90130", "80482-90160", "80444-90140"]
assert products(report_within(usual, changed, f"{JOB} 9600")) == ["80534-90130"]
