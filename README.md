# Warranty Repair Attempt Tracker

An HTTP service on Postgres that follows warranty claims through their repair visits, and flags a vehicle for buyback once it reaches a threshold.
