# Leak valve server

A TCP server that negotiates remote water shutoffs. SPEC.md says what it's for.
