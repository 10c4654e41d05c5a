from tariffs import PER_GIGABYTE, PLANS, VAT_PERCENT


def monthly_bill(plan, gigabytes, vat_percent=VAT_PERCENT):
    rupees = PLANS[plan] + PER_GIGABYTE * gigabytes
    return rupees * (100 + vat_percent) // 100
