-- A small shop, to try the program on.

CREATE TABLE countries (
  code char(2) PRIMARY KEY,
  name text NOT NULL UNIQUE
);

CREATE TABLE employees (
  id integer PRIMARY KEY,
  name text NOT NULL,
  manager_id integer REFERENCES employees (id)
);

CREATE TABLE customers (
  id integer PRIMARY KEY,
  email text NOT NULL UNIQUE,
  name text NOT NULL,
  sales_rep_id integer REFERENCES employees (id)
);

CREATE TABLE loyalty_cards (
  number text PRIMARY KEY,
  customer_id integer NOT NULL UNIQUE REFERENCES customers (id),
  points integer NOT NULL DEFAULT 0
);

CREATE TABLE addresses (
  id integer PRIMARY KEY,
  street text NOT NULL,
  country_code char(2) NOT NULL REFERENCES countries (code)
);

CREATE TABLE orders (
  id integer PRIMARY KEY,
  customer_id integer NOT NULL REFERENCES customers (id),
  billing_address_id integer REFERENCES addresses (id),
  shipping_address_id integer REFERENCES addresses (id),
  placed_at timestamp NOT NULL
);

CREATE TABLE products (
  sku text PRIMARY KEY,
  title text NOT NULL,
  price numeric(10, 2) NOT NULL
);

CREATE TABLE order_lines (
  order_id integer NOT NULL REFERENCES orders (id),
  line_number integer NOT NULL,
  sku text NOT NULL REFERENCES products (sku),
  quantity integer NOT NULL,
  PRIMARY KEY (order_id, line_number)
);

CREATE TABLE refunds (
  id integer PRIMARY KEY,
  order_id integer NOT NULL,
  line_number integer NOT NULL,
  amount numeric(10, 2) NOT NULL,
  approved_by integer REFERENCES employees (id),
  FOREIGN KEY (order_id, line_number) REFERENCES order_lines (order_id, line_number)
);

CREATE TABLE settings (
  name text PRIMARY KEY,
  value text
);
