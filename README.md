# Rule Change Tribunal

An HTTP service where zone owners approve changes to an ordered list of firewall rules.
