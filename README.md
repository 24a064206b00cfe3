# Retailer Deduction Disputes

A supplier's HTTP service, on Postgres, that tests each amount a retailer withheld and pursues what
the evidence doesn't support. SPEC.md has the brief, and NOTES.md the rules.
