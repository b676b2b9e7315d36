# Second season
# Nothing marked yet
