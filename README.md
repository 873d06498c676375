# A Census of Nowhere

A terminal toy that opens an invented empire of millions down to any one household.

    stet build -o tmp/census
    tmp/census
