
2593861387 9750 18 2 5245
