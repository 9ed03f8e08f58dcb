# Focus stacks

An HTTP store for microscope focus stacks. SPEC.md says what it's for.
