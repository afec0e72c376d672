# Invitations for a Launch

An HTTP service that releases a new city's delivery invitations, neighborhood by neighborhood, only as fast as the couriers can cope.
