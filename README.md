# Test Mail Catcher

An SMTP server that traps an application's outgoing mail, for tests to look at.
