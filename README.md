# Fingers on the Buzzer

A quiz duel about invented creatures, for the terminal.
