# Shared Tree Stretch Studies

An HTTP service that helps a campus network team choose where its multicast rendezvous point goes.
