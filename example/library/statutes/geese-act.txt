THE GEESE ACT 1911

1. A person who keeps a goose shall not suffer it to stray upon a highway between sunset and sunrise, unless it is led by a competent adult and carries a lamp that shows a white light to the front.

2. The keeper of a goose is liable for any damage that it does while straying, whether or not the keeper knew of its disposition, and it is no defence that the goose was provoked.
