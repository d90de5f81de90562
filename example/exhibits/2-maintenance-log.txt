MAINTENANCE LOG

3 May: Ms Citizen reports bilge alarm. Deferred. TOM NGUYEN
