# truth
A Stet package for three-valued and four-valued truth that carries its reasons.
