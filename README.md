# Cloud Exit Rehearsals

An HTTP service that decides when a rehearsal for leaving a software supplier has gone stale.
