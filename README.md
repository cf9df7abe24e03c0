# column-equilibrium

Solves for the temperatures at which sunlight, infrared radiation and convection balance in a single
column of air.
