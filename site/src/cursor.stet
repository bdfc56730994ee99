// The crosshair that the keys steer, for someone who has no pointer.
