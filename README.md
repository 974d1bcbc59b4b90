# Nearby Service Directory
A UDP directory that tells a program where to find a service. SPEC.md says what it's for.
