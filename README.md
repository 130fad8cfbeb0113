# locality
A copying collector that samples which links a program follows, and lays the survivors out along those paths. SPEC.md describes it.
