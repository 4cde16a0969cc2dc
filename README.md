# Once More Around

Practice at roundabouts, one car length at a time, in the terminal.
