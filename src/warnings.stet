// What an officer needs to know about an open case, and wouldn't otherwise notice.
