// Limits how often a holder changes a permit, since each change stops an officer's next decision.
