# lbfgs

Searches for a local minimum of a smooth function of many variables, by limited-memory BFGS.
