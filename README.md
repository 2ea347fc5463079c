# Pit
An editable ground surface for an open-pit mine, as a library for a C++ program. SPEC.md describes it.
