# Cancel the Units

A conversion tutor for the terminal. SPEC.md says what it's to do.
