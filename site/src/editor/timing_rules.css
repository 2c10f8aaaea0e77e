.wraps { white-space: normal }
