# fifoscore
Replays the push and pop trace of a bounded queue against a plain model of it.
