# Warnings Still in Force
A weather bulletin broker that follows warnings county by county, and tells each screen what now applies to its own.
