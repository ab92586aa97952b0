# Household Peak Allowance

An HTTP service that tells a car charger how much it may draw this hour without pushing the
household into a more expensive monthly grid tier.
