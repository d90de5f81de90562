STATEMENT

I was a deckhand on the ferry. My name is Jane
Citizen, and I had worked there for six years.
On 3 May I told the engineer, Tom Nguyen, that the
bilge alarm had failed.
Since the sinking I have been treated for insomnia.
