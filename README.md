# Repeated Query Spotter
A TCP server that collects reports of database statements, and catches requests that run one query for every row of another.
