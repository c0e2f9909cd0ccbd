# Staff Discount Allowance

An HTTP service that applies a capped staff discount to shopping baskets. SPEC.md describes it.
