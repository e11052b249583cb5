# chutes

Sends a hub's parcels down sorting chutes, by postal code, service and arrival time.
