// Admits visitors to a shared space that only compatible groups may occupy together.

pub module
