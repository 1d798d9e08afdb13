// Tells a service's own use of its log from other programs'.
