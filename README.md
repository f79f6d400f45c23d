# Picture library

An HTTP service that keeps one copy of the files that a group's magazines share, and divides the
storage bill among them.
