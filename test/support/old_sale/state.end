
676519655 19317 26 2 5652
