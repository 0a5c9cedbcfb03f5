# corrpack
Compresses correlation tables through rounded factors, so that a restored table never implies a negative variance.
