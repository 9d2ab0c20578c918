# census-sync

A TCP server that synchronizes census household forms with enumerators' tablets. SPEC.md says what it's for.
