PLANS = {"basic": 500, "school": 300}
PER_GIGABYTE = 10
VAT_PERCENT = 13
