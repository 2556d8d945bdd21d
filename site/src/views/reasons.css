.names { display: block; white-space: normal }
