# Seasonal household budget interview

A full-screen form that turns a rural household's harvests, takings and costs into a monthly picture of its year.
