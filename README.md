# Wetland Watering Gate Jobs

An HTTP service that turns wetland water orders into timed gate adjustments for field operators.
