# Shared Scheduler Timeline

A binary TCP server that mirrors a growing scheduler trace to its viewers. PROTOCOL.md has the messages.
