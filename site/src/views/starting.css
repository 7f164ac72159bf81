.starting { margin-top: .75rem }
