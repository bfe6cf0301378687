.why, .badge { white-space: normal }
