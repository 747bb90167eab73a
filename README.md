# Chains of Room Upgrades

An HTTP service that settles hotel guests' sealed upgrade offers, using each room freed by one
upgrade to make another possible.
