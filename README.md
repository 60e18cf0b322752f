# Will the Bag Hold

Drives a bag of chips up a mountain road. SPEC.md describes it.
