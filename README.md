# Dust Extraction Keeper

Opens duct gates and runs extraction fans as woodworking machines start and stop. SPEC.md says what it has to do.
