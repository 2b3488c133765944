# normalform
A package that splits a wide record into smaller ones in third normal form. SPEC.md says what it's for.
