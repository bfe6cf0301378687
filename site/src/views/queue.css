.why { white-space: normal }
