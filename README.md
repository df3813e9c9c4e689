# prefixset

Sets of fixed-width addresses, built from aligned blocks. SPEC.md describes the package.
