# Household Routine Rehearsals

A TCP server that replays a home's sensor history under draft automation rules.
