
708046335 13338 32 2 2841
