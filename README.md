# Conserved Land Walkovers

An HTTP service that tracks when each part of a protected property was last seen. See SPEC.md.
