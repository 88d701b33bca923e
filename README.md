# markettowns

Grows a hierarchy of villages, towns and cities, as customers favor larger centers and each service opens only where enough trade gathers.
