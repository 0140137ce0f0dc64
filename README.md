# turns
A Stet package that admits visitors to a shared space, such as a one-lane bridge, that only compatible groups may occupy together.
