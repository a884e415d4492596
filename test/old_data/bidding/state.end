
167744314 11870 19 2 5182
