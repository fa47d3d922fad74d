# Common Ground on Bus Routes

An HTTP consultation service that finds camps of opinion from riders' votes.
