# Robot Mallet Band

Plans and plays a score on a mechanical marimba. SPEC.md says what it will do.
